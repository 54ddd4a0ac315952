Le {maître|maitre} d'école est arrivé de bonne heure ce matin, car il avait perdu sa {clé|clef}
la veille au soir. Il a traversé la cour, longé le mur du jardin et cherché sous le banc où les
enfants prennent leur {goûter|gouter}. Quel {événement|évènement} pour le village !

Je suis {moi=parti|partie} l'aider avec {21|vingt et un} camarades, avant qu'il {ne|} pleuve.
Nous avons fouillé la {boîte|boite} aux lettres, le panier des {oignons|ognons} et même la mare
aux {nénuphars|nénufars}. Le vent soufflait sur les toits, les feuilles tombaient des grands
arbres et les oiseaux se cachaient dans la haie. Personne ne voulait rentrer sans avoir trouvé.

Vers midi, une petite fille a vu briller quelque chose près de la fontaine, sur l'{île|ile} du
parc. Elle a couru, elle a crié, et tout le monde est venu voir. Ce jour d'{août|aout}, je suis
{moi=rentré|rentrée} très tard à la maison, sans un seul regret, et toute la famille
m'attendait devant la porte avec un sourire de soulagement.
