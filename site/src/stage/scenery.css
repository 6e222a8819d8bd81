.lights { opacity: 0; transition: opacity 1.6s }
.lit { opacity: 1 }

.hour-hand, .minute-hand { transition: rotate 1s }

.curtain { scale: 0.1 1; transition: scale 2.2s ease-in-out }
.closed { scale: 1 1 }

.lit .flame {
  transform-box: fill-box;
  transform-origin: bottom;
  animation: flicker 0.9s ease-in-out infinite alternate;
}

@keyframes flicker { to { transform: skewX(6deg) scaleY(0.88) } }
