Hier, le petit élève a perdu sa clef dans la foret.
Je suis partie la chercher sur l'ile, avant qu'il pleuve, et je suis rentré très tard.
