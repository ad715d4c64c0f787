La última mesa

{==Llovía sobre Corrientes==}{>>¿La avenida o la provincia?<<}{>>↳ Luis: La avenida.<<}{>>↳↳ Ana: Dale.<<} cuando Elvira entró al café. Pidió un cortado y se sentó {~~muy muy~>muy~~} cerca de la ventana.

El mozo, que la conocía desde siempre, no le preguntó nada. Afuera pasaba un colectivo {--vacío--}{++fantasma++}{>>Más inquietante.<<}.

{>>Me quedé con ganas de más.<<}
