<style>
  text { font-family: "Helvetica Neue", Helvetica, Arial, sans-serif; font-size: 14px; fill: #e6eef8 }
  .title { font-size: 26px; font-weight: bold }
  .heading { font-size: 18px; font-weight: bold }
  .note { fill: #9db1cb }
  .tick { font-size: 12px; fill: #9db1cb }
  .badge { font-size: 10px; font-weight: bold; fill: #091324 }
  .card { fill: #111f36 }
  .glass { stroke: #fff; stroke-opacity: 0.045; fill: none }
  .grid { stroke: #fff; stroke-opacity: 0.1; fill: none }
  .floor { stroke: #5b7295; stroke-width: 2; fill: none }
  .jets { fill: none; stroke-linecap: round; stroke-opacity: 0.85 }
  .start { stroke: #fff; stroke-opacity: 0.45; stroke-dasharray: 3 4; fill: none }
  .playing { fill: #fff; fill-opacity: 0.1; stroke: #fff; stroke-opacity: 0.6 }
  .curves { fill: none; stroke-width: 2.2; stroke-linejoin: round }
  .tie { stroke-width: 1; stroke-opacity: 0.75 }
</style>
