Le maitre d'ecole est arriver de bonne heure ce matin, car il avait perdu sa clef
la veille au soir. Il a traversé la cours, longé le mur du jardin et cherché sous le banc ou les
enfants prenne leur gouter. Quel évènement pour le village !

Je suis partie l'aider avec vingt et un camarades, avant qu'il pleuve.
Nous avons fouillé la boite aux lettres, le panier des oignons et la mare même
aux nénufars. Le vent soufflait sur les toits, les feuilles tombait des
arbres et les oiseaux ce cachaient dans la haie. Personne ne voulait pas rentrer sans avoir trouvé.

Vers midi, une petite fille a vu briller quelque chose près de la fontaine, sur l'ile du
parc. Elle a couru, elle a crié, et tout le monde est venu voir. Ce jour d'aout, je suis
rentré très tard a la maison, sans un seul regret, et toute la famille m'attendait devant la porte
avec un sourire de soulagement.
