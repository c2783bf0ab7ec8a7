svg { display: block; width: 100%; height: auto }
.grass { fill: light-dark(#dcebcb, #22322a) }
.river { fill: none; stroke: light-dark(#a5d2ee, #24496a); stroke-width: 60 }
.road, .lane { fill: none; stroke: light-dark(#fffdf6, #434a53); stroke-width: 26 }
.lane { stroke-width: 14 }
.building { fill: light-dark(#dcbda2, #5a4a42) }
.field, .tree { fill: light-dark(#a4cb8e, #33553c) }
.yard-lines { stroke: #fffa; stroke-width: 3 }
.asphalt { fill: light-dark(#b9bec4, #4d545e) }
.bays { stroke: #fff9; stroke-width: 24; stroke-dasharray: 3 14 }
