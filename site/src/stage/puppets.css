.puppet-head { transition: rotate 0.6s }
.puppet-head.limp { rotate: 14deg }
.puppet-head.awake { animation: sway 3.1s ease-in-out infinite alternate }
.puppet-head.talking { animation: nod 0.34s ease-in-out infinite alternate }

.jaw { transform-box: fill-box; transform-origin: left top }
.talking .jaw { animation: gape 0.17s ease-in-out infinite alternate }

.wings.awake { animation: flutter 1.4s ease-in-out infinite alternate }
.wings.talking { animation: flutter 0.12s ease-in-out infinite alternate }

@keyframes sway { from { rotate: -2deg } to { rotate: 3deg } }
@keyframes nod { from { rotate: -7deg } to { rotate: 3deg } }
@keyframes gape { to { rotate: 17deg } }
@keyframes flutter { to { scale: 0.72 1 } }
