// The map of the district, with each gauge on its patch.
import extra/zoomable { Zoomable }
import extra/zoomable/zoom
import ./desk
import ./district
import ./outline
import ./pin { Pin }
import ./scenery { Scenery }
import ./shade { Shade, shade_of }

live border = outline.of_district()
live shapes = desk.survey.map(it => outline.of_patches(it.patches)) else List<Text>()

pub view DistrictMap() {
  var zoomed = zoom.Zoom.new()

  <figure class="map">
    <Zoomable label="Map of {district.name}" most={4.0} zoom={edit @zoomed}>
      <div id="map" style.--zoom={@zoomed.scale}>
        <svg
          viewBox="0 0 {district.width} {district.height}"
          role="img"
          aria-label="Each gauge's patch of the district"
        >
          <path class="land" d={@border}/>
          <Patches/>
          <Scenery/>
          <path class="border" d={@border}/>
          <Unheard/>
          <Highlight/>
        </svg>
        for gauge in desk.gauges { <Pin gauge={gauge} is_zoomed={@zoomed.scale >= 1.5}/> }
      </div>
    </Zoomable>
    <Legend/>
  </figure>
}

view Patches() {
  for i, gauge in desk.gauges {
    depth = gauge.rain() else continue
    <path
      class="patch"
      role="presentation"
      data-gauge={gauge.id}
      data-shade={shade_of(depth)}
      d={@shapes.get(i)}
      on.click={desk.select(gauge.id)}
    />
  }
}

// The land that a silent gauge would take back is hatched, over the patches that have it for now.
view Unheard() {
  silence = desk.featured else return

  <pattern
    id="hatch"
    width="14"
    height="14"
    patternUnits="userSpaceOnUse"
    patternTransform="rotate(30)"
  >
    <path d="M7 0v14"/>
  </pattern>
  <path
    class="unheard"
    fill="url(#hatch)"
    d={outline.of_patches(silence.outlook.reporting.patches)[silence.index]}
  />
}

view Highlight() {
  id = desk.selected else return
  index = desk.sheet.index_of(id) else return

  <path class="highlight" d={@shapes.get(index)}/>
}

view Legend() {
  <figcaption>
    <span>"Rain in mm"</span>
    <ol class="legend">
      for shade in Shade.all { <li data-shade={shade}>{shade.label}</li> }
    </ol>
    if desk.featured is some(silence) {
      <span class="hatched">"{silence.gauge.name}'s, if it reported"</span>
    }
  </figcaption>
}
