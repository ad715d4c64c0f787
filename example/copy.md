La última mesa

{==Llovía sobre ==}{>>#1 Ana: ¿La avenida o la provincia?<<}{>>↳ Luis: La avenida.<<}{>>↳↳ Ana: Dale.<<}{==Corrientes==}{>>#2 Luis: Buen arranque.<<}{>>continues #1 Ana<<}{== cuando Elvira entró==}{>>continues #2 Luis<<} al café. Pidió un cortado y se sentó{~~ muy muy~> muy~~}{>>#3 Luis suggests this<<}{>>#4 Ana suggests this<<} cerca de la ventana.

El mozo, que la conocía desde siempre, no le preguntó nada. Afuera pasaba un colectivo {==vacío==}{>>#5 Ana suggests «vacío» → «fantasma» (conflict 1): Más inquietante.<<}{>>#6 Luis suggests «vacío» → «sin nadie» (conflict 1)<<}.
{>>#7 Ana, on the whole story: Me quedé con ganas de más.<<}