.portrait {
  --pen: #26243a;
  --hair: #26243a;
  --clothes: #fffdf7;
  display: block;
  fill: none;
  stroke: var(--pen);
  stroke-width: 1.6;
  stroke-linecap: round;
  stroke-linejoin: round;
}

.tone-0 { --clothes: oklch(0.68 0.14 var(--hue, 260)) }
.tone-1 { --hair: #d9b36a; --clothes: oklch(0.6 0.1 var(--hue, 260)) }
.tone-3 { --hair: #8a5a3c }
.tone-4 { --hair: #59403a; --clothes: oklch(0.72 0.13 var(--hue, 260)) }
.tone-5 { --clothes: oklch(0.62 0.11 var(--hue, 260)) }

.hair { fill: var(--hair) }
.skin { fill: #fffdf7 }
.clothes { fill: var(--clothes) }
.eyes { stroke-width: 3.4 }

.silhouette { stroke: var(--input); stroke-dasharray: 3 4 }
