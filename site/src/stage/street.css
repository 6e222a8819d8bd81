.street { display: block; flex: none; width: 100%; border-radius: var(--radius) }

/* Beside the goodbye, it leaves most of the window's height to the admissions. */
@media (min-width: 56.01rem) {
  .street { max-width: calc(38dvh * 1200 / 560); margin-inline: auto }
  .street:only-child { max-width: calc(70dvh * 1200 / 560); margin-block: auto }
}

text { font: italic 34px var(--font-heading) }

/* It's dawn until the van comes. Then the weather follows his comfort, and the camera his voice. */
.sky { fill: #e9a98f }
.gloom { fill: #2a2450; opacity: 0.5 }

[data-layer="room"] .sky { fill: #9fd0ee }
[data-layer="room"] .gloom { opacity: 0 }
[data-layer="room"] .seat { translate: 152px }
[data-layer="room"] .balloon { transform: translate(770px, 236px) }

[data-layer="wood"] .sky { fill: #c4ccd6 }
[data-layer="wood"] .gloom { opacity: 0.14 }
[data-layer="wood"] .camera { transform: translate(600px, 280px) scale(1.15) translate(-600px, -316px) }
[data-layer="wood"] .balloon { transform: translate(684px, 322px) }

[data-layer="pantry"] .sky { fill: #8a90a0 }
[data-layer="pantry"] .gloom { opacity: 0.42 }
[data-layer="pantry"] .camera { transform: translate(600px, 280px) scale(2.3) translate(-630px, -320px) }
[data-layer="pantry"] .balloon { transform: translate(632px, 374px) scale(0.55) }
