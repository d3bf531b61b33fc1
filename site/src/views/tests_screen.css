input { width: 1.35rem; height: 1.35rem; margin-block: 0.3rem; cursor: pointer }
.link { font-weight: 600 }
