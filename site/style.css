@import "stet/look";

@palette { color: #0f7490 }

:root {
  --font-heading: "Iowan Old Style", Charter, Georgia, "Liberation Serif", serif;
  --eaten: light-dark(#14849b, #4fbfd4);
  --caught: light-dark(#e39a16, #ffc45c);
  --plankton: light-dark(#3d9a47, #7fd482);
  --overdrawn: light-dark(#c92f1a, #ff8a75);
}
