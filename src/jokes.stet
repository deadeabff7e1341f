// The saga of the goose, the bishop and the landlord, one joke a night.
import ./words { Word }

// A line of a joke, around the one word that has to be claimed.
pub data Line { before: Text, word: Word, after: Text }

pub data Joke { title: Text, lines: List<Line> } where lines.size > 0

// The line with this word in its gap.
pub fn Line.text_with(self, word: Word) -> Text { "{@before}{word.gloss()}{@after}" }

// Reads a script in which each line has its word in square brackets.
fn parse(title: Str, script: Str) -> Joke {
  lines = script.lines().map(line => {
    (before, some(rest)) = line.cut('[') else panic("a joke's line has no word")
    (name, some(after)) = rest.cut(']') else panic("a joke's bracket isn't closed")
    word = Word.from_name(name) else panic("a joke needs a word that has no sign")
    Line { before, word, after }
  })

  Joke { title, lines }
}

pub const saga: List<Joke> = [
  parse("The Quiet Tenant", quiet_tenant),
  parse("The Interpreter", interpreter),
  parse("The Landlord's Will", landlords_will),
  parse("The Request Stop", request_stop),
]

const quiet_tenant = """
  A Deaf [goose] moves to town with one suitcase.
  She takes a damp little room behind the [cathedral].
  There is one rule, no noise, and it is underlined twice by the [landlord].
  At midnight she opens the suitcase and takes out an enormous [trombone].
  She blows into it, as hard as she can, for a [week].
  Upstairs, the din shakes the teeth out of a [grandmother].
  Next door, it takes the lid off a [funeral].
  The landlord shouts through the keyhole. She has a quiet [sandwich].
  He tries shouting more slowly, and comes out in a [rash].
  At last he sends for the only man in town who signs: the [bishop].
  His Grace knocks, thinks again, and opens the door with a [brick].
  There she sits, purple, in a snowfall of plaster, under one stunned [pigeon].
  'My child, who sold you that thing?' 'A man in mittens, on the [bus].'
  'But why must you keep blowing into it? You have started a [riot]!'
  'To cool it down,' she signs, 'and not one drop so far. I want a [lawyer].'
  'Eighty pounds I paid that man, and it's a terrible [teapot].'
  """

const interpreter = """
  Somebody has stolen the king's [crown].
  The police round up the usual [goose].
  They cuff her wings, so she can't even ask for a [lawyer].
  The judge makes his lips easy to read, and looks like a [walrus].
  At last they take off the cuffs and find an interpreter: the [bishop].
  'Tell us where it is,' says the judge, 'or I'll lock you up for a [century].'
  The goose sighs, and signs: 'I buried it behind my house, in the [swamp].'
  The bishop wrestles with his conscience for nearly a [minute].
  'She says she's innocent, my lord, and I'd swear it on my [grandmother].'
  The goose goes free. That night, over her fence, come a mitre and a [wheelbarrow].
  He drains nine acres, digs up every inch, and finds one [kipper].
  He digs it all again, in rows, to be sure. She watches from the [bath].
  In April she strolls out behind him, planting potatoes and signing a [song].
  'Where IS it?' he signs, with each hand worn down to a [pancake].
  'No idea,' signs the goose. 'I never touched it. But here's a [secret].'
  'A bishop comes a lot cheaper than a [tractor].'
  """

const landlords_will = """
  The [landlord] is dying, and resents the expense.
  The doctor has looked everywhere, and cannot find a [heart].
  Fifty years of rent is piled up in the [bath].
  'I'm taking it with me,' he says, and sends for the bishop, the goose and a [lawyer].
  Each of them is given a third of the money, in a [wheelbarrow].
  They swear to put it all in his coffin, and seal it with a [kiss].
  He dies on rent day, peacefully, halfway through a [threat].
  The whole town turns out, in party hats, for the [funeral].
  The three drop their bundles in the grave, and go off for a [picnic].
  After one sherry, the bishop breaks down. 'I have a terrible [secret].'
  'I kept half. There's a hole in the roof of my [cathedral].'
  'I kept nine tenths,' sobs the lawyer. 'I have always wanted a [cannon].'
  They turn to the goose, who is wearing a magnificent new [wig].
  'I kept the lot,' she signs. 'All he got from me was a [receipt].'
  'But that's theft!' 'It's rent,' signs the goose, buttering a [lobster].
  'Six foot by two, no window, rising damp? At his prices, he still owes me a [week].'
  """

const request_stop = """
  One freezing night, a goose and a bishop are waiting for the last [bus].
  According to the timetable, it will be one [minute].
  Headlights! They both sign what it is, and it glides by like a [canoe].
  The next night, the same. The bishop has a small [tantrum].
  By spring they are living on rainwater and one [sausage].
  The goose writes the company a stiff [letter].
  There's no reply, so she sends it again, by [cannon].
  Years pass. The bishop's beard is let to a [ferret].
  Others join the queue. There are babies, feuds and a lovely [wedding].
  The shelter gets a second floor and a fitted [kitchen].
  Every night they all tell each other it's coming, and it roars by with a [burp].
  In the end they block the road with somebody's [grandmother].
  Down climbs the driver, as red as a [lobster].
  'Forty years!' he writes, on the back of a [receipt].
  'Every night I slow down, and every night you all wave me on! Have a [heart]!'
  'Wave you on?' writes the goose. 'That's the sign for [bus].'
  """
