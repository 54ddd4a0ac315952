Hier, Éric a quitté l'Italie.
