Le peti élève a perdu hier sa clef dans la foret.
Il est rentré tard a la la maison.
