@import "stet/look";

@palette { color: #c8501e; gray: warm }

:root {
  --radius: 12px;
  --font-size: 15px;
  --font-heading: ui-rounded, "Nunito", "Trebuchet MS", system-ui, sans-serif;
}

/* One heap's page may need a scrollbar and the next one's not, and paging mustn't shift the toolbar. */
html {
  overflow-y: scroll;
}

html,
body {
  background: light-dark(#fdf6e7, #1d1915);
}

h2 {
  margin-block: 0 0.5rem;
  font-size: 1.05rem;
}
