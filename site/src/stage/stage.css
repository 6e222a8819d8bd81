.stage { display: block; flex: none; width: 100%; border-radius: var(--radius); background: #43303c }

/* Beside the remarks, it takes at most half of the window's height, and the conversation has the rest. */
@media (min-width: 56.01rem) {
  .stage { max-width: calc(50dvh * 1200 / 560); margin-inline: auto }
}

/* Each of these brings a layer's middle to the middle of the picture, and then enlarges it. */
.camera { transform: translate(600px, 280px) scale(1) translate(-600px, -280px); transition: transform 0.9s ease-in-out }
.camera[data-layer="wood"] { transform: translate(600px, 280px) scale(1.72) translate(-600px, -332px) }
.camera[data-layer="pantry"] { transform: translate(600px, 280px) scale(4.4) translate(-600px, -364px) }

.seat { transition: translate 2.2s ease-in-out }
.together .seat { translate: 152px }
.alone .his { translate: -640px }
