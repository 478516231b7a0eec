// All of the challenges, in their chapters. None is locked.
import icons { Icon }
import widgets/dialog
import ../game
import ../rules/campaign { Number, last_number }
import ../rules/dealer { Style }
import ../wording

pub view Chooser(on.close) {
  <dialog.Dialog class="chooser" aria-label="Challenges" on.close={on.close()}>
    <header>
      <hgroup>
        <h2>"Challenges"</h2>
        <p>
          "{game.progress.solved_count()} of {last_number} solved. A star means without a hint."
        </p>
      </hgroup>
      <button class="ghost icon" aria-label="Close" on.click={on.close()}>
        <Icon name={icons.x}/>
      </button>
    </header>
    <button
      class="make"
      autofocus={game.current is none}
      on.click={
        if game.current is not none { game.go_to_draft() }
        on.close()
      }
    >
      <Icon name={icons.pencil}/>
      "Make your own"
    </button>
    for style in Style.all { <Chapter style={style} on.choose={on.close()}/> }
  </dialog.Dialog>
}

view Chapter(style: Style, on.choose) {
  live title = wording.chapter_title(style)

  <section>
    <h3>{@title} <small>{wording.chapter_summary(style)}</small></h3>
    <div class="tiles">
      for number in campaign.chapter(style) { <Tile number={number} on.choose={on.choose()}/> }
      <button
        class="plain fresh"
        aria-label="Fresh deal: {@title}"
        on.click={
          game.deal(style)
          on.choose()
        }
      >
        <Icon name={icons.shuffle}/>
        "Fresh deal"
      </button>
    </div>
  </section>
}

view Tile(number: Number, on.choose) {
  live is_current = game.current == :numbered(number)
  live medal = game.progress.medal(:numbered(number))

  <button
    class="plain tile {@medal.name}"
    aria-label="{number}, {@medal.label}"
    aria-current={if @is_current { "true" }}
    autofocus={@is_current}
    on.click={
      if not @is_current { game.go_to(:numbered(number)) }
      on.choose()
    }
  >
    "{number}"
    if @medal != :unsolved {
      <Icon name={if @medal == :unaided { icons.star } else { icons.check }}/>
    }
  </button>
}
