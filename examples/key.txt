Hier, le petit élève a perdu sa {clé|clef} dans la forêt.

Je suis {moi=parti|partie} la chercher sur l'{île|ile}, avant qu'il {ne|} pleuve,
et je suis rentré{moi=|e} très tard.
