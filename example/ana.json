{
  "writer": "Ana",
  "marks": [
    {
      "quote": "Llovía sobre Corrientes",
      "comment": "¿La avenida o la provincia?",
      "replies": [
        { "writer": "Luis", "text": "La avenida.", "replies": [{ "writer": "Ana", "text": "Dale." }] }
      ]
    },
    { "quote": "muy muy", "replace": "muy" },
    { "quote": "vacío", "replace": "fantasma", "comment": "Más inquietante." },
    { "comment": "Me quedé con ganas de más." }
  ]
}
