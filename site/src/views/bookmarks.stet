// The trail of each possession, and the ribbons that mark it in the book.
import icons { Icon }
import page
import widgets/tabs
import ../diary/calendar { Span, moment_count }
import ../diary/cast { Possession }
import ../following
import ../hunt/ribbons { Thickness }
import ../hunt/trail { Link, Step }
import ../progress
import ../prose/dates
import ../prose/grammar { at }
import ../reading
import ../saves
import ./drawings { PossessionDoodle }
import ./help { FirstSteps }
import ./offers { DemandNote }
import ./paper

pub view Trails(on.turn_page) {
  <section class="trails ink-{following.thing.name}" aria-label="Bookmarks">
    <tabs.Tabs
      id="trails"
      aria-label="Possessions"
      items={Possession.all}
      selected={following.thing}
      on.select={following.follow(value)}
    >
      view label(possession) {
        <span data-tip={possession.name}><PossessionDoodle possession={possession}/></span>
        <span class="sr-only">{possession.name}</span>
      }
    </tabs.Tabs>
    <tabs.Panel id="trails">
      <h2>"The trail of the {following.thing.name}"</h2>
      <DemandNote on.turn_page={on.turn_page()}/>
      <ol class="trail">
        for i, link in following.links key i {
          <TrailLink
            link={link}
            on.choose={
              look_up(link)
              on.turn_page()
            }
          />
        }
      </ol>
      if progress.bookmarks.is_empty() { <FirstSteps/> }
    </tabs.Panel>
  </section>
}

fn look_up(link: Link) {
  match link {
    :found(step) => reading.turn_to(span_of(step))
    :gap(_, lead) => reading.open(lead)
  }
}

view TrailLink(link: Link, on.choose) {
  match link {
    :found(step) => <li class="found">
      <button class="plain" on.click={on.choose()}>
        <span>{caption(step, following.thing)}</span>
        <small>{dates.short(Span.around(step.moment, :year))}</small>
      </button>
      if step.move.to is :inside(container) and container != following.thing {
        <button class="link" on.click={following.follow(container)}>
          "Follow the {container.name}"
        </button>
      }
    </li>
    :gap(step_count, lead) => <li class="gap">
      <button class="plain" on.click={on.choose()}>
        <span>"{step_count.with_noun("step", "steps")} to find"</span>
        <small>"Try {dates.in_words(lead)}"</small>
      </button>
    </li>
  }
}

fn span_of(step: Step) -> Span { Span.around(step.moment, :moment) }

// What the step meant for this possession.
pub fn caption(step: Step, possession: Possession) -> Text {
  match step.move.to {
    :home => "Came home"
    :held_by(neighbor) => "Went to {neighbor.title}"
    :lost(place) => "Lost {at(place)}"
    :inside(container) if container == possession => "Had the {step.move.possession.name} put in it"
    :inside(container) => "Tucked inside the {container.name}"
  }
}

pub view BookmarkButton(step: Step, ...button) {
  live is_marked = progress.bookmarks.has(step.moment)

  fn toggle() {
    is_wanted = not @is_marked
    saves.set_bookmark(reading.book.seed, step.moment, is_wanted)
    if is_wanted { following.show_step(step) }
  }

  <button
    class="plain bookmark ink-{step.move.possession.name}"
    aria-pressed={@is_marked}
    on.click={if paper.is_meant(event) { toggle() }}
    ...
  >
    <Icon name={if @is_marked { icons.bookmark_check } else { icons.bookmark }}/>
    "Bookmark"
  </button>
}

const ribbon_pixels = 14.0

// Each sticks out of the book's edge, about as far down as its moment is through the diary.
pub view Ribbons() {
  var thickness: Thickness = 1
  live marked = progress.steps.filter(step => progress.bookmarks.has(step.moment))
  live places = ribbons.lay_out(@marked.map(step => step.moment), @thickness)

  task follow_size {
    await page.watch_rect(".ribbons", box => {
      if box is some(edge) and edge.height > ribbon_pixels {
        @thickness =
          (F64(moment_count) * ribbon_pixels / edge.height).to_int_clamped(1, moment_count)
      }
    })
  }

  <div class="ribbons">
    for i, step in @marked {
      label = "The {step.move.possession.name}: {dates.full(span_of(step))}"
      <button
        class="plain ribbon ink-{step.move.possession.name}"
        class.followed={step.concerns(following.thing)}
        style.top="{percent_of_edge(@places[i].top)}%"
        style.height="{percent_of_edge(@places[i].bottom - @places[i].top)}%"
        aria-label={label}
        data-tip={label}
        on.click={reading.turn_to(span_of(step))}
      ></button>
    }
  </div>
}

fn percent_of_edge(moments: Int) -> F64 { 100.0 * F64(moments) / F64(moment_count) }
