// Draws a mockup's elements where its layout puts them. It goes inside an <svg>.
import icons { Icon }
import ../rules/geometry { Rect }
import ../rules/measuring { control_height, field_label_height }
import ../rules/part { Content, Glyph }
import ../rules/screen { Screen }
import ../rules/typesetting { Style }
import ./scenery { TrailMap, Landscape }

pub view Drawing(screen: Screen, boxes: [Rect?]) {
  <g class="mockup" aria-hidden="true">
    for position, element in screen.elements {
      box = boxes[position] else continue
      <g
        data-element={element.id}
        class="on-{element.backdrop.name}"
        transform="translate({box.x} {box.y})"
      >
        <Piece content={element.content} width={box.width} height={box.height}/>
      </g>
    }
  </g>
}

view Piece(content: Content, width: Int, height: Int) {
  match content {
    :group(group) => {
      radius = if group.surface == :card { 18 } else { 0 }
      <rect class="surface-{group.surface.name}" width={width} height={height} rx={radius}/>
    }
    :text(style, words) => {
      for i, line in style.wrap(words, width) key i {
        <Words style={style} middle={style.line_height * i + style.line_height / 2} words={line}/>
      }
    }
    :button(emphasis, label) => {
      <g class="control {emphasis.name}">
        <rect width={width} height={height} rx="10"/>
        <Words style={:strong} x={width / 2} middle={height / 2} words={label}/>
      </g>
    }
    :chip(label, is_chosen) => {
      <g class="control" class.solid={is_chosen}>
        <rect width={width} height={height} rx={height / 2}/>
        <Words style={:caption} x={width / 2} middle={height / 2} words={label}/>
      </g>
    }
    :field(label, entry) => {
      <Words style={:caption} middle={10} words={label}/>
      <rect class="entry" y={field_label_height} width={width} height={control_height} rx="10"/>
      <Words style={:body} x={14} middle={field_label_height + control_height / 2} words={entry}/>
    }
    :icon(glyph) => <Symbol glyph={glyph} room={height} inset={8}/>
    :icon_label(glyph, style, label) => {
      <Symbol glyph={glyph} room={height} inset={1}/>
      <Words style={style} x={measuring.label_indent(style)} middle={height / 2} words={label}/>
    }
    :photo(scene, _) => <Landscape scene={scene} width={width} height={height}/>
    :map(_) => <TrailMap width={width} height={height}/>
  }
}

view Words(style: Style, x: Int = 0, middle: Int, words: Str) {
  <text
    class="type-{style.name}"
    class.bold={style.is_bold}
    x={x}
    y={middle}
    font-size={style.size}
  >
    {words}
  </text>
}

// An icon in the middle of a square that's `room` across.
view Symbol(glyph: Glyph, room: Int, inset: Int) {
  <g class="glyph-{glyph.name}" transform="translate({inset} {inset})">
    <Icon name={icon_for(glyph)} width={room - 2 * inset} height={room - 2 * inset}/>
  </g>
}

table icon_for(glyph: Glyph) -> icons.Drawing {
  :logo      => icons.tent_tree
  :menu      => icons.menu
  :heart     => icons.heart
  :star      => icons.star
  :guests    => icons.users
  :lock      => icons.lock
  :no_signal => icons.wifi_off
  :flame     => icons.flame
  :boat      => icons.sailboat
  :paw       => icons.paw_print
  :filters   => icons.sliders_horizontal
}
