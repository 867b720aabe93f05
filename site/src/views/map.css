.map { position: relative; height: 100%; overflow: hidden; background: #092a40 }
canvas { position: absolute; inset: 0; width: 100%; height: 100%; touch-action: none }
