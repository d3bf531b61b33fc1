.sources { display: grid; gap: 0.4rem; overflow-wrap: anywhere }
.sources .link { justify-self: start; font-size: 0.8rem }
