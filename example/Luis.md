La última mesa

Llovía sobre {==Corrientes cuando Elvira entró==}{>>Buen arranque.<<} al café. Pidió un cortado y se {~~sentó muy~>sentó~~} muy cerca de la ventana.

El mozo, que la conocía desde siempre, no le preguntó nada. Afuera pasaba un colectivo {~~vacío~>sin nadie~~}.
