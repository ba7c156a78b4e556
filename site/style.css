@import "stet/look";

@palette { color: #e0a458; gray: warm }

#tray {
  display: block;
  width: min(100%, 1000px);
  aspect-ratio: 200 / 136;
}
