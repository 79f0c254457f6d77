.sun { transition: translate 3s linear }
.brick-0 { fill: #50324c }
.brick-1 { fill: #683b4e }
.brick-2 { fill: #834a50 }
