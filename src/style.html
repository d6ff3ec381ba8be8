<style>
text { font-family: "Helvetica Neue", Helvetica, Arial, sans-serif; font-size: 12px; fill: #aab6cf }
text.major { fill: #eef2fb; font-weight: bold }
.title { font-size: 26px; font-weight: bold; fill: #fff }
.facts { font-size: 13px }
.end { text-anchor: end }
.date { text-anchor: middle; font-size: 11px }
.month { font-size: 14px; font-weight: bold; fill: #eef2fb }
.grid { stroke: #fff; stroke-opacity: .1 }
.grid.major { stroke-opacity: .28 }
.working { stroke: #4df2a3; stroke-dasharray: 6 4 }
.disk { fill: #070b1a; stroke: #ffe9a8; stroke-width: .8 }
.lit { fill: #ffe9a8 }
.page { fill: #131a2b }
.column { fill: #fff; fill-opacity: 0 }
.night:hover .column { fill-opacity: .25 }
.window { fill: #4df2a3 }
.change { fill: none; stroke: #ff7b8a; stroke-width: 1.2 }
</style>
