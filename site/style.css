@import "stet/look";

@palette { color: #c8501e; gray: warm }

main {
  max-width: 1000px;
  margin-inline: auto;
}
