// Shows a sentence in which each bird's name opens her card.
import ./card
import ./words { Phrase }

pub view LinkedWords(phrase: Phrase) {
  for k, word in phrase key k {
    if word.bird is some(id) {
      <button class="link name" on.click={card.turn_to(:bird(id))}>{word.text}</button>
    } else {
      {word.text}
    }
  }
}
