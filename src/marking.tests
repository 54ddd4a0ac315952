import ./helpers { Typeable, with_move, words_of }
import ./passage { read_passage }

// Lists the mistakes in the written words, and then the omitted words.
fn mistakes(written: Str, answer: Str) -> Text {
  words = read_passage(written).words
  expected = read_passage(answer).words
  marking = mark_words(words, expected)
  var found = List<Text>()
  for at, mark in marking.marks {
    for kind in Kind.all {
      if mark.is_charged_for(kind) { found.push("{kind.name} {words[at].shown}") }
    }
  }

  for at in marking.omitted { found.push("omitted {expected[at].shown}") }
  found.join(", ")
}

test "each kind of mistake is told apart" {
  answer = "Le petit élève dort."
  expect mistakes("le petit e\u{301}le\u{300}ve, dort", answer) == ""
  expect mistakes("Le peti élève dort", answer) == "spelling peti"
  expect mistakes("Le petit eléve dort", answer) == "accent eléve"
  expect mistakes("Le pétit élève dort", answer) == "accent pétit"
  expect mistakes("Le élève dort", answer) == "omitted petit"
  expect mistakes("Le petit élève dort bien", answer) == "extra bien"
}

test "a word with wrong letters and wrong accents is one misspelling" {
  expect mistakes("un elefant", "un éléphant") == "spelling elefant"
}

test "a quite different word in the right place is one misspelling" {
  expect mistakes("une o claire", "une eau claire") == "spelling o"
}

test "a misspelling beside an omission is paired with the word that it resembles" {
  expect mistakes("un chevale blanc", "un grand cheval blanc") == "spelling chevale, omitted grand"
  expect mistakes("un gran blanc", "un grand cheval blanc") == "spelling gran, omitted cheval"
}

test "either side may be empty" {
  expect mistakes("", "il pleut") == "omitted il, omitted pleut"
  expect mistakes("il pleut", "") == "extra il, extra pleut"
}

test "a moved word is one order mistake, however far it went" {
  answer = "hier le vieux chat de la voisine a dormi sur le mur du jardin"
  expect mistakes("le vieux chat de la voisine a dormi sur le mur du jardin hier", answer)
    == "order hier"
  expect mistakes("jardin hier le vieux chat de la voisine a dormi sur le mur du", answer)
    == "order jardin"
  expect mistakes("je le te donne", "je te le donne") == "order le"
}

test "each word of a moved phrase is an order mistake" {
  expect mistakes("il a plu hier soir", "hier soir il a plu") == "order hier, order soir"
}

test "two words that change places have both moved" {
  expect mistakes("the bone ate the dog", "the dog ate the bone") == "order bone, order dog"
}

test "a word that's moved and miswritten is neither omitted nor extra" {
  expect mistakes("il pleut en ville ete", "été il pleut en ville") == "accent ete, order ete"
  expect mistakes("il dort bien elefant", "éléphant il dort bien")
    == "spelling elefant, order elefant"
  expect mistakes("le très grand bato", "le bateau très grand") == "spelling bato, order bato"
}

test "moving a word past misspelled words doesn't move them" {
  expect mistakes("ici chat noir", "chats noirs ici") == "order ici, spelling chat, spelling noir"
}

test "a moved word is found even if another has taken its place" {
  expect mistakes("euh il pleut hier", "hier il pleut") == "extra euh, order hier"
}

test "an unrelated extra word doesn't make up for an omission" {
  expect mistakes("il pleut fort", "hier il pleut") == "extra fort, omitted hier"
}

test "of two copies, the nearer one has moved" {
  expect mistakes("the a b c d e f the g", "a b c d the e f g") == "extra the, order the"
}

test "look-alikes that change places have moved if they're near, and are misspelled if not" {
  expect mistakes("the mat sat on the cat", "the cat sat on the mat") == "order mat, order cat"
  near = "1 2 3 4 5 6 7 8 9"
  expect mistakes("sont {near} son", "son {near} sont") == "order sont, order son"
  expect mistakes("sont {near} 10 son", "son {near} 10 sont") == "spelling sont, spelling son"
}

test "accents on the wrong words aren't moves" {
  expect mistakes("il à été a Paris", "il a été à Paris") == "accent à, accent a"
}

test "a misspelling isn't taken for a move from an omission far away" {
  far = "1 2 3 4 5 6 7 8 9 10"
  expect mistakes("le chats {far} chien", "les chats {far} le chien") == "spelling le, omitted le"
}

test "a word that lands where a look-alike was omitted has moved" {
  expect mistakes("sat down on cat", "cat sat down on mat") == "order cat, omitted mat"
}

test "two misspellings aren't turned into a move, an omission and an extra word" {
  expect mistakes("le chats et la chien", "les chats et le chien") == "spelling le, spelling la"
}

test "a misspelling stays one when its twin has moved from somewhere else" {
  written = "à rivière où les bêtes venaient la boire. Son père est parti à le guerre"
  answer = "à la rivière où les bêtes venaient boire. Son père est parti à la guerre"
  expect mistakes(written, answer) == "order la, spelling le"
}

test "a misspelled copy of the moved word doesn't make the move count twice" {
  expect mistakes("le mur lon du dus jardin", "le long du mur du jardin")
    == "order mur, spelling lon, spelling dus"
  expect mistakes("porte les chiens dé là ferm la sont", "la porte les chiens de la ferme sont")
    == "accent dé, accent là, spelling ferm, order la"
}

test "a move doesn't push misspellings out of their places" {
  expect mistakes("de verres de bouteile", "verre de bouteille de")
    == "order de, spelling verres, spelling bouteile"
  expect mistakes("chats noirs ici o", "ici chat noir eau")
    == "spelling chats, spelling noirs, order ici, spelling o"
}

test "a word that's moved to where a look-alike was isn't omitted, extra or misspelled" {
  far = "1 2 3 4 5 6 7 8 9 10 11"
  expect mistakes("to {far} so {far}", "so {far} {far} to") == "order to, order so"
  expect mistakes("that {far} had a b", "had {far} a b that") == "order that, order had"
  expect mistakes("la a chat à", "a la à chat") == "order la, order chat"
}

test "a moved word isn't shown as missing because another word is miswritten" {
  far = "1 2 3 4 5 6 7 8 9 10 11"
  expect mistakes("they th {far} but", "the {far} but they") == "order they, spelling th"
  expect mistakes("in {far} euh the but", "in the {far} there but") == "spelling euh, order the"
  expect mistakes("to door it was hot the in euh house", "to the door it was hot in the house")
    == "order the, spelling euh"
}

test "mending one tangle doesn't turn misspellings elsewhere into moves" {
  far = "1 2 3 4 5 6 7 8 9 10 11"
  expect mistakes("to {far} so {far} sont {far} son", "so {far} {far} to son {far} sont")
    == "order to, order so, spelling sont, spelling son"
}

test "no move is made up or lost just to pair off unrelated words" {
  expect mistakes("dors dort chats", "chat dort dort")
    == "spelling dors, spelling chats, order chats"
  written = "ici euh ici zzz dort ici euh dórt chát dort chat zzz dort"
  answer = "ici ici dort dort dort dort ici dort chat chat chat dort"
  expect mistakes(written, answer).count("order") == 1
}

// Few words, so that they repeat, with every degree of likeness among them.
table Sample | text: Str {
  a          | "a"
  a_grave    | "à"
  le         | "le"
  la         | "la"
  les        | "les"
  chat       | "chat"
  chats      | "chats"
  dort       | "dort"
}

Sample is Typeable {
  fn typed(self) -> Text { @text }
}

fn counts(written: [Sample], answer: [Sample]) -> List<(Kind, Int)> {
  marking = mark_words(words_of(written), words_of(answer))
  Kind.all.map(kind => (kind, Int(marking.count(kind)))).filter(((_, count)) => count > 0)
}

test "a perfect copy has no mistakes" (answer: List<Sample>) {
  expect counts(answer, answer).is_empty()
}

test "words that are left out or added are charged as just that" (drawn: List<(Sample, Bool)>) {
  whole = drawn.map(((sample, _)) => sample)
  part = drawn.filter(((_, is_kept)) => is_kept).map(((sample, _)) => sample)
  if part.size == whole.size { return }
  expect counts(part, whole) == [(Kind.omitted, whole.size - part.size)]
  expect counts(whole, part) == [(Kind.extra, whole.size - part.size)]
}

test "moving any one word costs exactly one order mistake" (
  answer: List<Sample>,
  from: u8,
  to: u8,
) {
  if answer.is_empty() { return }
  written = with_move(answer, Int(from) % answer.size, Int(to) % answer.size)
  if written != answer { expect counts(written, answer) == [(Kind.order, 1)] }
}

test "no word is both omitted and extra" (written: List<Sample>, answer: List<Sample>) {
  marking = mark_words(words_of(written), words_of(answer))
  for at, mark in marking.marks {
    if mark == :extra {
      expect marking.omitted.all(position => answer[position] != written[at])
    }
  }
}

// No two of these look alike.
type Distinct = un | chat | dort | ici

test "the right words in any order cost nothing but order" (drawn: List<(Distinct, u8)>) {
  answer = drawn.map(((word, _)) => word.name).join(" ")
  shuffled = drawn.sorted_by(((_, rank)) => rank).map(((word, _)) => word.name).join(" ")
  marking = mark_words(read_passage(shuffled).words, read_passage(answer).words)
  for kind in Kind.all {
    if kind != :order { expect marking.count(kind) == 0 }
  }

  expect (marking.count(:order) == 0) == (shuffled == answer)
}
