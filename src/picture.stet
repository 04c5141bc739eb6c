// Lays out the animated SVG: a tank for each game alone, one for the best order, and one for any
// long-run leader that overtakes it.
import markup
import ./captions
import ./chart
import ./film { Film }
import ./findings { Findings }
import ./games { Turns }
import ./markers
import ./orders
import ./palette
import ./pouring
import ./report
import ./staging { Grid, Staging }
import ./tank { Tank }
import ./tosses { Tosses }

const style: Html = embed "style.html"

const picture_width = 1280
const plain_header_height = 92
const footer_height = 52
const margin = 20
const gap = 10
const card_width = 850
const side_width = picture_width - 2 * margin - card_width - gap
const around_chart = 120
const ranking_row_height = 26
const ranking_letter_width = 15

// What a card needs above its tank's brim and below its floor.
const above_tank = 78
const below_tank = 34

// The long run adds a line of words to the header, and to each card.
const line_height = 22

pub fn draw(findings: Findings) -> Text {
  Findings { lesson, turns, search: found, long_run, tosses, .. } = findings
  films = findings.openings.map(opening => film.record(opening, turns))
  staging = Staging(films)
  added_height = if long_run is none { 0 } else { line_height }
  header_height = plain_header_height + added_height
  card_height = max(220, 660 / films.size) + added_height
  side = side_cards(findings, films, staging, films.size * card_height - gap)
  tank_height = F64(card_height - gap - added_height - above_tank - below_tank)
  height = header_height + films.size * card_height + footer_height

  var cards = List<Html>()
  for at, shown in take films {
    contents = card(findings, Tank.new(shown, staging, tank_height), at, card_height - gap)
    cards.push(
      "<g transform='translate({margin} {header_height + at * card_height})'>{contents}</g>\n"
    )
  }

  verdict = report.verdict(lesson, found)
  long_run_verdict: Html = match long_run {
    some(known) => "<text x='{margin + 4}' y='{71 + line_height}'>{report.long_run_verdict(lesson, found, known)}</text>"
    none => ""
  }

  svg: Html = """
    <svg xmlns="http://www.w3.org/2000/svg" viewBox="0 0 {picture_width} {height}" role="img">
    <title>{verdict}</title>
    {style}
    <rect width="{picture_width}" height="{height}" fill="#091324"/>
    <text class="title" x="{margin + 4}" y="44">Chance poured like water</text>
    <text x="{margin + 4}" y="71">{verdict}</text>{long_run_verdict}
    <g transform="translate({picture_width - margin - 4} 44)">{captions.turn_counter(staging)}</g>
    {cards}
    <g transform="translate({margin + card_width + gap} {header_height})">{side}</g>
    <g transform="translate({margin + 4} {height - footer_height + 14})">{legend(staging.grid, tosses, turns)}</g>
    </svg>

    """
  svg.xml()
}

fn legend(grid: Grid, tosses: Tosses, turns: Turns) -> Html {
  fortunes = (grid.stride / grid.step).with_noun("fortune", "fortunes")
  """
    <text class="tick">Each column holds {fortunes}, and its water is the chance of being there. Tails under 0.1% may be out of view.</text>
    <text class="tick" y="18">The dashed line is the start, the wedge is the expected fortune, and the duck is one player, with {source_of_luck(tosses, turns)}.</text>
    """
}

fn source_of_luck(tosses: Tosses, turns: Turns) -> Text {
  if tosses.given.is_empty() { return "seed {tosses.seed}" }
  given = "{tosses.given.size.with_noun("turn", "turns")} given"
  if tosses.given.size == turns { given } else { "{given} and the rest from seed {tosses.seed}" }
}

fn card(findings: Findings, shown: Tank, id: Int, height: Int) -> Html {
  role = findings.lineup.role(shown.film.order)
  color = palette.of(role)
  floor = height - below_tank
  (line_start, line_end) = (16, card_width - 18)
  gain: Html = match findings.long_run {
    some(known) => "<g transform='translate({line_start} {28 + line_height})'>{captions.long_run_gain(known, shown.film.order)}</g>"
    none => ""
  }

  """
    <rect class="card" width="{card_width}" height="{height}" rx="12"/>
    <g transform="translate({line_start} 28)">{captions.heading(findings.lesson, shown.film, role, shown.staging, line_end - line_start)}</g>
    <g transform="translate({line_end} 28)">{captions.readout(shown.film, shown.staging)}</g>
    <linearGradient id="water{id}" x2="0" y2="1"><stop stop-color="{color.deep}"/><stop offset="0.85" stop-color="{color.main}"/><stop offset="1" stop-color="{color.spray}"/></linearGradient>
    <linearGradient id="jet{id}" x2="0" y2="1"><stop stop-color="{color.spray}"/><stop offset="0.6" stop-color="{color.main}"/></linearGradient>
    <g transform="translate(52 {floor})">
    <clipPath id="tank{id}"><rect y="{-floor}" width="{tank.width}" height="{floor}"/></clipPath>
    {shown.scenery()}
    <g clip-path="url(#tank{id})">
    <g class="jets" stroke="url(#jet{id})">{pouring.draw(shown)}</g>
    {shown.water("url(#water{id})")}
    </g>
    <path class="floor" d="M0 1H{tank.width}"/>
    {markers.start_line(shown)}
    {markers.expected_fortune(shown)}
    {markers.duck(shown)}
    </g>{gain}
    """
}

fn side_cards(findings: Findings, films: [Film], staging: Staging, height: Int) -> Html {
  Findings { lesson, search: found, lineup, .. } = findings
  chart_card_height = chart.height_for(lesson) + around_chart
  ranking_height = height - chart_card_height - gap
  """
    <rect class="card" width="{side_width}" height="{chart_card_height}" rx="12"/>
    <text class="heading" x="16" y="28">Expected gain</text>
    <g transform="translate(62 78)">{chart.draw(lesson, films, lineup, staging)}</g>
    <g transform="translate(0 {chart_card_height + gap})">
    <rect class="card" width="{side_width}" height="{ranking_height}" rx="12"/>
    <text class="heading" x="16" y="28">Best of {found.trials.size.with_noun("order", "orders")}</text>
    <text class="note" x="16" y="50">by expected fortune after {staging.turns.with_noun("turn", "turns")}</text>
    {ranking_rows(findings, (ranking_height - 76) / ranking_row_height)}
    </g>
    """
}

fn ranking_rows(findings: Findings, count: Size) -> List<Html> {
  var rows = List<Html>()
  for at, trial in findings.search.ranking().first_items(count) {
    y = 84 + at * ranking_row_height
    role = findings.lineup.roles.get(trial.order)
    color = if role is some(shown_as) { palette.of(shown_as).main } else { "#e6eef8" }
    expected = trial.expected.decimal(4)
    room = side_width - 16 - 18 - gap - expected.size * captions.digit_width
    scale = captions.scale_to_fit(trial.order.size * ranking_letter_width, room)
    rows.push("""
      <text transform="translate(16 {y}) scale({scale})"><tspan fill="{color}" letter-spacing="1.5">{orders.name(findings.lesson.games, trial.order)}</tspan></text>
      <text x="{side_width - 18}" y="{y}" text-anchor="end"><tspan fill="{color}">{expected}</tspan></text>
      """)
  }

  rows
}
