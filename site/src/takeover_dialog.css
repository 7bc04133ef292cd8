.losses { gap: 0.5rem; overflow-wrap: anywhere }
ul, li, p { margin: 0 }
