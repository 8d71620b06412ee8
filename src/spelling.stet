// Invents the sound of a language.
import random { Rng }
import ./grammar { PastMark }
import ./words { Word }

// A word is a head and a tail. No head is used twice, so no two words are spelled alike. The
// syllables are listed by hand, since random letters would now and then spell something rude.
table Accent | heads: Str | tails: Str | endings: Str | name_ending: Str {
  lilting    | "la li lu me mi mo na nu ne sa se so va ve vi ya yo yu ha he hu wa fe fi" | "lua wi lo nu ria vei" | "ni ko ya ru" | "nese"
  craggy     | "bor dur gor kez zag tor vek zun grum dov bez tuv rog kav brin krel drab mog pov skar hob jurg orz ul" | "ak ek ov uz ash" | "ki og um za" | "ish"
  whispery   | "sha the fe sy ae ys hy ly se fa ei wy shi tha il ce rhy ny oe phi su ey mae lle" | "sil wen ryn lis veth" | "eth ia or yn" | "ic"
  bouncy     | "bip bam plo pli dop wob pim tum zib mop gub nib flo kip jub lop wim yab dib zum tib gli pum ob" | "bo ple di zy wa" | "oo ix ee ap" | "nian"
}

pub data Spellings { language_name: Text, by_word: Map<Word, Text> }

pub fn invent(vocabulary: [Word], past: PastMark, edit rng: Rng) -> Spellings {
  accent = Accent.all[rng.below(Accent.all.size)]
  var heads = shuffled(accent.heads, edit rng), endings = shuffled(accent.endings, edit rng)
  stem = next_word(accent, edit heads, edit rng)
  language_name = "{stem[..1].upper_ascii()}{stem[1..]}{accent.name_ending}"

  var by_word = Map<Word, Text>()
  for word in vocabulary {
    by_word[word] = if word is :ending(_) or (word is :past and past is :ending) {
      "-{endings.pop() else panic("an accent has a syllable for every ending")}"
    } else {
      next_word(accent, edit heads, edit rng)
    }
  }

  Spellings { language_name, by_word }
}

fn next_word(accent: Accent, edit heads: List<Text>, edit rng: Rng) -> Text {
  head = heads.pop() else panic("an accent has more heads than any vocabulary has words")
  "{head}{shuffled(accent.tails, edit rng)[0]}"
}

fn shuffled(syllables: Str, edit rng: Rng) -> List<Text> {
  var all: List<Text> = syllables.words().map(syllable => "{syllable}")
  rng.shuffle(edit all)
  all
}

test "no two syllables or pairs of syllables spell the same thing" {
  accent = each(Accent.all)
  var seen = Set<Text>()
  for head in accent.heads.words() {
    for tail in accent.tails.words() { expect seen.add("{head}{tail}") }
  }

  for ending in accent.endings.words() { expect seen.add("-{ending}") }
  expect accent.heads.words().count() == 24
}
