@import "stet/look";

@palette { color: #b8402a; gray: warm }

body {
  margin: 0;
  background: #3c7440;
}

#stage {
  position: fixed;
  inset: 0;
  width: 100%;
  height: 100%;
}
