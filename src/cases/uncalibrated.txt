Frame    at 0.00 s: dash at (160, 120)
Pen      at (40, 200), lifted
 120                                                61450 to 61462
 189
 190                       .
 191               . . . . . . . . .
 192           . . . . . . . . . . . . .
 193         . . . . . . . . . . . . . . .
 194       . . . . . . . . . . . . . . . . .
 195       . . . . . . . . . . . . . . . . .
 196     . . . . . . . . . . . . . . . . . . .
 197     . . . . . . . . . . . . . . . . . . .
 198     . . . . . . . . . . . . . . . . . . .
 199     . . . . . . . . . . . . . . . . . . .
 200   . . . . . . . . . . . . . . . . . . . . .
 201     . . . . . . . . . . . . . . . . . . .
 202     . . . . . . . . . . . . . . . . . . .
 203     . . . . . . . . . . . . . . . . . . .
 204     . . . . . . . . . . . . . . . . . . .
 205       . . . . . . . . . . . . . . . . .
 206       . . . . . . . . . . . . . . . . .
 207         . . . . . . . . . . . . . . .
 208           . . . . . . . . . . . . .
 209               . . . . . . . . .
 210                       .
 211
Result   calibrating
