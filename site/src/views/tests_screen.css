input { width: 1.35rem; height: 1.35rem; cursor: pointer }
.link { font-weight: 600 }
