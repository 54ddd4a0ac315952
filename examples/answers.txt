Hier, le petit élève a perdu sa clé dans la forêt. Il est rentré très tard à la maison.
Hier, le petit élève a perdu sa clef dans la forêt. Il est rentré très tard à la maison.
