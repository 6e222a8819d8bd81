.head { translate: 182px 212px; transition: rotate 0.8s, translate 0.8s }
.bowed { translate: 186px 222px; rotate: 9deg }

.eyes, .talking { transform-box: fill-box; transform-origin: center }
.eyes { animation: blink 5.3s infinite }
.talking { animation: talk 0.17s ease-in-out infinite alternate }

@keyframes blink { 0%, 96%, 100% { scale: 1 } 98% { scale: 1 0.1 } }
@keyframes talk { from { scale: 1 0.25 } }
