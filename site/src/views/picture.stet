// Draws a scan, with the slant, the dust and the punched holes that a real one would have.
// Recognized text is drawn straight and clean, since a speck in small print would pass for a sign.
import random
import ../paper/direction { runs_leftward }
import ../paper/scan { Phrase, Scan, Seal, is_plain_latin, paper_height, paper_width }
import ./drawings { DrawingPicture }

// `children` are drawn on the paper, and slant with it.
pub view Picture(sheet: Scan, index: Size, is_thumbnail: Bool = false, children: view(), ...svg) {
  live slant = if sheet.is_recognized() { 0.0 } else { F64(index * 7 % 9 - 4) * 0.13 }

  <svg class="picture" viewBox="0 0 {paper_width} {paper_height}" ...>
    <rect class="bed" width={paper_width} height={paper_height}/>
    <g class={sheet.stock.name} transform="rotate({@slant} {paper_width / 2} {paper_height / 2})">
      <rect class="paper" x="1" y="1" width={paper_width - 2} height={paper_height - 2}/>
      if sheet.stock is :lined {
        for y in 83..paper_height by 32 {
          <line class="feint" x1="1" x2={paper_width - 1} y1={y} y2={y}/>
        }
      }
      if not sheet.is_recognized() { <Wear index={index}/> }
      for y in sheet.rulings { <line class="ruling" x1="62" x2="556" y1={y} y2={y}/> }
      if sheet.drawing is some(drawing) { <DrawingPicture drawing={drawing}/> }
      if is_thumbnail and sheet.is_recognized() {
        <path class="strokes" d={strokes(sheet)} stroke-width={F64(sheet.scale()) * 0.45}/>
      } else {
        for at, phrase in sheet.phrases key at { <Writing phrase={phrase}/> }
      }
      for at, seal in sheet.seals key at { <Stamp seal={seal}/> }
      children()
    </g>
  </svg>
}

// Letters can't be made out in a thumbnail, and those of 300 take seconds to draw.
fn strokes(sheet: Scan) -> Text {
  var path = ""
  for phrase in sheet.phrases {
    area = phrase.area()
    path.add("M{area.left} {(area.top + area.bottom) / 2}H{area.right}")
  }

  path
}

view Wear(index: Size) {
  for y in [270, 578] { <circle class="bed" cx="26" cy={y} r="8"/> }
  if index % 3 == 0 { <path class="crease" d="M1 284L599 281M1 566L599 569"/> }
  if index % 7 == 4 { <circle class="tea" cx="470" cy="560" r="52"/> }
  for at, (x, y, radius) in dust(index) key at { <circle class="dust" cx={x} cy={y} r={radius}/> }
}

fn dust(index: Size) -> List<(Int, Int, F64)> {
  var rng = random.new(index)
  List.filled_by(14, _ => (rng.below(paper_width), rng.below(paper_height), 0.4 + rng.float()))
}

// `textLength` holds the words where the rules expect them, whichever font the device has.
view Writing(phrase: Phrase) {
  if is_plain_latin(phrase.text) {
    <Lettering phrase={phrase} x={phrase.x} textLength={phrase.area().width()}>
      {phrase.text}
    </Lettering>
  } else {
    // Another alphabet may come from a font with other widths, so each word is held by itself.
    <g>
      for at, word in phrase.words() key at {
        is_leftward = runs_leftward(word.text) == true
        <Lettering
          phrase={phrase}
          x={if is_leftward { word.area.right } else { word.area.left }}
          direction={if is_leftward { "rtl" } else { "ltr" }}
          textLength={word.area.width()}
        >
          "{word.text} "
        </Lettering>
      }
    </g>
  }
  if phrase.blot is some(at) {
    area = phrase.area_of(at, at + 1)
    <path
      class="blot"
      transform="translate({area.left + 4} {area.top + 7})"
      d="M-7-4q1-7 7-6t7 4q3 5 0 10t-7 6q-2 6-4 0-5-4-3-14zM10-11a1.5 1.5 0 1 0 .1 0z"
    />
  }
}

view Lettering(phrase: Phrase, children: view(), ...text) {
  <text
    class={phrase.face.name}
    y={phrase.y}
    font-size={phrase.font_size()}
    lengthAdjust="spacingAndGlyphs"
    ...
  >
    children()
  </text>
}

view Stamp(seal: Seal) {
  <g
    class="stamp {seal.shape.name}"
    transform="translate({seal.x} {seal.y}) rotate({seal.x % 13 - 8})"
  >
    match seal.shape {
      :round => <RoundSeal seal={seal}/>
      :oblong => {
        <rect x="-74" y="-27" width="148" height="54" rx="5" stroke-width="2.5"/>
        <text y="-3" font-size="20" letter-spacing="2">{seal.legend}</text>
        <text y="17" font-size="14">{seal.detail}</text>
      }
    }
  </g>
}

view RoundSeal(seal: Seal) {
  live step = 300.0 / F64(seal.legend.size)

  <circle r="54" stroke-width="2.5"/>
  <circle r="35"/>
  for at, letter in seal.legend.bytes key at {
    <text y="-40" font-size="11" transform="rotate({(F64(at) + 0.5) * @step - 150.0})">
      "{Char(letter)}"
    </text>
  }
  <text y="49" font-size="12">"★"</text>
  <path d="M-18-14q4.5-6 9 0t9 0 9 0 9 0M-18 16q4.5-6 9 0t9 0 9 0 9 0" stroke-width="1.5"/>
  <text y="5" font-size="11">{seal.detail}</text>
}
