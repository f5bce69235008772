// The saved drawings, each of which is poured again to make its picture.
import browser
import icons { Icon }
import ./collection
import ./not_saved_yet { NotSavedYet }
import ./play
import ./rules/card { Card }
import ./rules/drawing { Drawing }
import ./rules/glass
import ./rules/lamp { Lamp }
import ./sharing
import ./studio

// Each picture takes over a megabyte, so a large gallery is shown a part at a time.
const page_size = 12

pub view GalleryScreen() {
  var most_shown = page_size
  live cards = collection.shown.cards
  live unreadable_count = collection.shown.unreadable.size

  <div class="gallery" tabindex="-1">
    if collection.has_unsaved_changes { <NotSavedYet kind={:changes}/> }
    if @unreadable_count > 0 {
      <p class="unreadable muted">
        "{@unreadable_count.with_noun("drawing", "drawings")} can't be read."
      </p>
    }
    if @cards.is_empty() {
      <div class="nothing">
        <h2>"No drawings yet"</h2>
        <p class="muted">
          "A free drawing is saved here when its funnel runs empty, or when you press Save."
        </p>
        <button class="primary" on.click={play.switch_to(:free)}>"Make one"</button>
      </div>
    } else {
      <ul>
        for index, card in @cards if index < @most_shown key card.id() {
          <CardView card={card} name="Drawing {@cards.size - index}"/>
        }
      </ul>
      if @cards.size > @most_shown {
        <button class="more" on.click={@most_shown += page_size}>"Show older drawings"</button>
      }
    }
  </div>
}

view CardView(card: Card, name: Str) {
  drawing = card.drawing()

  <li style.--glow={drawing.lamp.glow}>
    <Picture drawing={drawing} name={name}/>
    <div class="caption">
      <p>{name}<small class="muted">{drawing.caption()}</small></p>
      <Tool icon={icons.play} label="Pour it again" on.press={studio.open(drawing)}/>
      <Tool icon={icons.link} label="Copy a link" on.press={sharing.copy_link(drawing)}/>
      <Tool icon={icons.download} label="Download a picture" on.press={sharing.download(drawing)}/>
      <Tool icon={icons.trash_2} label="Delete" on.press={collection.delete(card)}/>
    </div>
    <div class="bulbs" role="group" aria-label="Lamp for {name}">
      for lamp in Lamp.all {
        <button
          class="ghost icon"
          aria-label={lamp.label}
          aria-pressed={card.lamp == lamp}
          data-tip={lamp.label}
          on.click={collection.relight(card, lamp)}
        >
          <span class="bulb" style.--glow={lamp.glow}></span>
        </button>
      }
    </div>
  </li>
}

// A new lamp's picture is painted over the old one, so the card is never blank in between.
view Picture(drawing: Drawing, name: Str) {
  var pen: CanvasRenderingContext2D? = none

  // A canvas comes back blank when the browser's graphics restart.
  var wipes = 0

  task develop {
    run while @pen is not none
    restart on drawing, @wipes

    image = await sharing.image_of(drawing)
    if @pen is some(pen) { pen.put_image_data(image, 0, 0) }
  }

  <canvas
    width={glass.width}
    height={glass.height}
    role="img"
    aria-label={name}
    on.mount={
      @pen = element.get_context("2d")
      element.on_contextrestored(_ => @wipes += 1)
    }
  ></canvas>
}

view Tool(icon: icons.Drawing, label: Str, on.press) {
  <button class="ghost icon" aria-label={label} data-tip={label} on.click={on.press()}>
    <Icon name={icon}/>
  </button>
}
