// Draws what's in front of the paper: the planet, the golfer and the balls.
import markup
import math { pi }
import vectors { Vec2, vec2 }
import ./flight { Bearing, ball_radius, tee_height }
import ./golfer { head_height, head_radius, planet_radius, tee_ahead }
import ./round { Hit, Round }

// She's drawn at the top of the planet, facing right. On her feet, she fills the shape that
// golfer.clearance measures. Crouched, she's below the tee. Her head is drawn apart, around (0, 0).
const standing: Html = embed "art/standing.svg"
const crouching: Html = embed "art/crouching.svg"
const head: Html = embed "art/head.svg"
const green: Html = embed "art/green.svg"

const visor_colour = "#e8392f"

pub fn scene(played: Round) -> Html {
  figures = if played.hit is some(hit) { struck(played, hit) } else { putting(played) }
  """
    <g stroke="#2b2233" stroke-width="0.8">
    {figures}</g>
    """
}

fn putting(played: Round) -> Html {
  """
    {planet()}<circle cx="26.5" cy="-32" r="{ball_radius}" fill="#fff"/>
    {green}<g id="crouching">
    {crouching}<g transform="translate(5 -93) rotate(14)">{face(played)}</g>
    </g>

    """
}

// The burst goes behind her, or it would hide her face. The caddie and the flag turn with her,
// which keeps them clear of her and the tee.
fn struck(played: Round, hit: Hit) -> Html {
  ball = ball_place(played, hit.ball)
  """
    <path id="burst" d="M{burst(ball)}z" fill="#ffd83d"/>
    <g id="orbiting" fill="#fff" stroke-width="0.5">
    {balls(played)}</g>
    <g transform="rotate({degrees(golfer.stance(hit.during.shot))})">
    {tee()}{planet()}{green}<g id="standing">
    {standing}<g transform="translate(0 {-head_height})">{face(played)}</g>
    </g></g>
    <circle id="culprit" cx="{ball.x.to_fixed(2)}" cy="{ball.y.to_fixed(2)}" r="{ball_radius}" fill="#fff"/>

    """
}

fn planet() -> Html {
  """
    <circle r="{planet_radius}" fill="#3f9a55"/>
    <g stroke="none"><circle cx="-3" cy="-5" r="30" fill="#58b366"/><circle cx="-6" cy="-10" r="19" fill="#74c678"/>
    <path d="M-2 14c3-7 11-4 15-8s11 0 8 7-9 12-16 11-9-5-7-10z" fill="#f1dca0"/></g>

    """
}

// The tee has to be this tall, or the balls would come down again.
fn tee() -> Html {
  top = -(tee_height - ball_radius)
  """
    <g id="tee" transform="rotate({degrees(tee_ahead)})">
    <path d="M-1 {-planet_radius}V{top + 7.0}l-3-7h8l-3 7V{-planet_radius}z" fill="#f1dca0"/>
    <circle cy="{-tee_height}" r="{ball_radius}" fill="#fff"/>
    </g>

    """
}

// Her head and her visor, from which the closest shave has snipped a curl.
fn face(played: Round) -> Html {
  shave = played.shave else return "{head}{visor(brim: "L25-5Q27-2 23-1.8")}"

  spiral = polyline(curl(shave.clearance))
  """
    {head}{visor(brim: "L15-8l2.5 3.2L25-4Q27-2 23-1.8")}
    <g id="curl" fill="none"><path d="M{spiral}" stroke-width="2.6"/><path d="M{spiral}" stroke="{visor_colour}" stroke-width="1.6"/></g>
    """
}

fn visor(brim: Str) -> Html {
  "<path d='M-12.6-5.5Q-2-9.5 9.5-9.5{brim}L11-4Q-1-4.5-13-.5z' fill='{visor_colour}'/>"
}

// A strip that peels off the tip of the brim and winds inwards. The closer the shave, the more
// turns it has, from one for a wide miss to two for a hair's breadth.
fn curl(clearance: Int) -> List<Vec2<F64>> {
  turns = 1.0 + 1.0 / (1.0 + F64(clearance) / 5000.0)
  radius = 1.0 + 5.0 * turns
  List.filled_by(61, step => {
    along = F64(step) / 60.0
    angle = 2.0 * pi * turns * along
    vec2(25.0, -3.5 - radius) + vec2(angle.sin(), angle.cos()) * (radius * (1.0 - 0.85 * along))
  })
}

// It's wider than she is, so that it shows even if she has stood up into the ball.
fn burst(centre: Vec2<F64>) -> Text {
  polyline(List.filled_by(18, point => {
    angle = F64(point) * pi / 9.0
    centre + vec2(angle.sin(), angle.cos()) * if point % 2 == 0 { 28.0 } else { 16.0 }
  }))
}

fn balls(played: Round) -> List<Html> {
  List.filled_by(played.balls.size, index => {
    place = ball_place(played, index)
    "<circle cx='{place.x.to_fixed(2)}' cy='{place.y.to_fixed(2)}' r='{ball_radius}'/>\n"
  })
}

fn ball_place(played: Round, index: Size) -> Vec2<F64> {
  ball = played.balls[index]
  ball.swing.shot.position(played.clock - ball.struck_at)
}

fn polyline(points: [Vec2<F64>]) -> Text {
  points.map(point => "{point.x.to_fixed(2)} {point.y.to_fixed(2)}").join(" ")
}

fn degrees(bearing: Bearing) -> F64 { F64(bearing) / 100.0 }
