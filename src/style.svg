<style>
text { font: 13px "DejaVu Sans Mono", Menlo, Consolas, monospace; fill: #1d2733 }
.paper { fill: #fff }
.frame { fill: url(#dots); stroke: #c5ccd4 }
.dot { fill: #d3d9e0 }
.title { font-size: 22px; font-weight: bold }
.heading { font-size: 15px; font-weight: bold }
.note { fill: #5b6775 }
.right { text-anchor: end }
.center { text-anchor: middle }
.bold { font-weight: bold }
.rule { stroke: #1d2733 }
.faint { stroke: #e1e5ea }
.size0 { stroke: #d9822b; stroke-width: 3 }
.size1 { stroke: #1f6fb2; stroke-width: 4.5 }
.size2 { stroke: #2a9470; stroke-width: 5.5 }
.size3 { stroke: #8052b0; stroke-width: 6 }
.size4 { stroke: #7a6a3a; stroke-width: 6.5 }
.short { stroke: #d11a2a; stroke-width: 4; stroke-dasharray: 5 3 }
.hub { fill: #1d2733 }
.socket { stroke: #1d2733; stroke-width: 8 }
.bush { stroke: #8c97a3; stroke-width: 8 }
.rim { stroke: #1d2733; stroke-width: 2 }
.open { fill: #fff; stroke: #1d2733; stroke-width: 2 }
.dimension { stroke: #5b6775 }
.extension { stroke: #a3adb8; stroke-width: .8 }
.measure, .end { stroke: #fff; stroke-width: 4; stroke-linejoin: round; paint-order: stroke }
.end { font-size: 12px; font-weight: bold }
.balloon { fill: #fff; stroke: #1d2733 }
.number { font-size: 11px }
.tag { fill: #ffe9a8 }
.letter { font-size: 12px; font-weight: bold }
.flag { fill: #d11a2a; font-weight: bold }
</style>
