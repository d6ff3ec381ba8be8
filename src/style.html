<style>
text { font-family: "Helvetica Neue", Helvetica, Arial, sans-serif; font-size: 12px; fill: #aab6cf }
.page { fill: #131a2b }
.column { fill: #fff; fill-opacity: 0 }
.night:hover .column { fill-opacity: .25 }
.window { fill: #4df2a3 }
.change { fill: none; stroke: #ff7b8a; stroke-width: 1.2 }
</style>
