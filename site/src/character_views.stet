// Ways to show one lens's character.
import ../../share/character { Character, Points, Quality, Scores, points_text }

// How far along a scale from 0 to 10 a value lies.
pub fn percent(points: Points) -> Int { points.units }

// The same test scene, drawn as a lens with these ratings might show it. It exaggerates, so that a
// difference of two points can be seen in a small picture.
pub view Preview(look: Character) {
  live warmth = percent(look.warmth) - 50
  live contrast = 60 + percent(look.contrast) * 4 / 5
  live blur = F64(percent(look.softness)).powi(2) / 15_000.0

  <div class="preview" aria-hidden="true">
    <img src="/test-scene.svg" alt="" style.filter="contrast({@contrast}%) blur({@blur}cqw)"/>
    <div class="tint" class.warm={@warmth > 0} style.opacity="{F64(@warmth.abs()) / 50.0}"></div>
  </div>
}

// The three middle ratings, in little space.
pub view Meters(look: Character) {
  <dl class="meters">
    for quality in Quality.all {
      <div>
        <dt>{quality.label}</dt>
        <dd><Meter quality={quality} points={look.of_quality(quality)}/></dd>
      </div>
    }
  </dl>
}

pub view Meter(quality: Quality, points: Points) {
  <span class="meter {quality.name}">
    <b>{points_text(points)}</b>
    <span class="bar"><span style.width="{percent(points)}%"></span></span>
  </span>
}

// One quality's scale, with a dot for each technician's score and a line at the middle one.
pub view Spread(quality: Quality, middle: Points, ratings: [Scores]) {
  live scores = ratings.map(rating => rating.of_quality(quality)).sorted()
  live listed = @scores.map(score => "{score}").join(", ")

  <div class="spread {quality.name}">
    <h3>{quality.label}</h3>
    <b>{points_text(middle)}</b>
    <div class="scale" role="img" aria-label="{quality.label} scores: {@listed}">
      <span class="middle" style.left="{percent(middle)}%"></span>
      for score in 0..=character.top_score if @scores.has(score) {
        count = @scores.count(it => it == score)
        <span class="dot" style.left="{score * 10}%">
          if count > 1 { "×{count}" }
        </span>
      }
    </div>
    <ScaleEnds quality={quality}/>
  </div>
}

pub view ScaleEnds(quality: Quality) {
  <small class="scale-ends"><span>{quality.low}</span><span>{quality.high}</span></small>
}
