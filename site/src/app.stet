import vectors { vec3 }
import ./rules/dealer
import ./rules/levels
import ./scene/model { Model, spin_about }
import ./scene/tiles { project }
import ./views/art { Gallery }
import ./views/cardboard { Face }

view Page() {
  <main>
    <h1>"Lunch Under the Steamroller"</h1>
    <Gallery/>
    for number in 3..=15 by 3 { <Carton number={number}/> }
  </main>
}

view Carton(number: levels.LevelNumber) {
  level = levels.level(number)
  spin = spin_about(vec3(-1.0, -0.5, -0.4), 1.1)
  facets = Model(level.day.shape).facets.map(facet => facet.spun(spin))

  <svg viewBox="-110 -110 220 220" width="240" role="img" aria-label={level.day.shape.title}>
    for tile in project(facets, dealer.deal(level, 1).prints, 100.0) if tile.is_face_up {
      <Face tile={tile}/>
    }
  </svg>
}
