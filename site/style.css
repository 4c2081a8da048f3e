@import "stet/look";

@palette { color: #1f6f6b; gray: warm }

#lake {
  display: block;
  width: 100%;
  height: 100dvh;
}
