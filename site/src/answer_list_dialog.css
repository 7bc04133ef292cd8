form { overflow-wrap: anywhere }
hgroup { outline: none }
.section { flex: 1 }
footer :global(button) { height: auto; min-height: 2.75rem; white-space: normal; overflow-wrap: normal }
