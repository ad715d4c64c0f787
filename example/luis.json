{
  "writer": "Luis",
  "marks": [
    { "quote": "Corrientes cuando Elvira entró", "comment": "Buen arranque." },
    { "quote": "sentó muy", "replace": "sentó" },
    { "quote": "vacío", "replace": "sin nadie" }
  ]
}
