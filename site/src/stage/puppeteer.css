.forearm, .hand, .glove, .paw, .finger-puppet { transition: transform 0.7s ease-in-out, opacity 0.4s }

/* With the glove puppet up, the hand is inside it and the smaller puppet waits on its paw. */
.forearm { transform: translate(260px, 478px) rotate(-20deg) }
.hand { opacity: 0 }
.glove { transform: translate(448px, 348px) }
.paw { transform: translate(6px, 30px) rotate(42deg) scale(0.72) }
.finger-puppet { transform: translate(99px, 30px) rotate(-20deg) scale(1.15) }

[data-layer="pantry"] .paw { transform: translate(6px, 30px) rotate(0deg) scale(1) }
[data-layer="pantry"] .finger-puppet { transform: translate(99px, 26px) rotate(0deg) scale(1) }

/* With bare hands, the puppets lie on the table. */
[data-layer="room"] .forearm { transform: translate(260px, 478px) rotate(0deg) }
[data-layer="room"] .hand { opacity: 1 }
[data-layer="room"] .glove { transform: translate(130px, 499px) rotate(-90deg) scale(0.64) }
