test "the demo reports each module's names and cycle" {
  expect report() == [
    "index.js exports Canvas, circle, dot",
    "shapes.js exports circle, dot (cycle: colors.js, shapes.js)",
    "colors.js exports circle, dot (cycle: colors.js, shapes.js)",
    "canvas.js exports default",
  ]
}
