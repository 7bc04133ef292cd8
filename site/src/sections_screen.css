.section { flex: 1; min-width: 0; padding: 0.5rem 0.25rem }
.titles { display: grid; flex: 1 1 16rem; min-width: 0; overflow-wrap: anywhere }
form { max-width: none }
