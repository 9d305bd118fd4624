// The bars of controls along the top and the bottom of the window.
import icons { Icon }
import page
import ./brush { Width }
import ./camera { Bars }
import ./designs { Design }
import ./desk { send }
import ./hand { Tool }
import ./help { HelpButton }
import ./recoloring { Recoloring }
import ./report { Callout, Report }
import ./stock { Account }
import ./sweaters { Sweater }
import ./world { Pace }

// The bars wrap to suit the window, its fonts and its pointer, so their heights are measured.
pub var heights = Bars {}

pub fn measure() {
  (some(top), some(bottom)) = (page.rect("main > header"), page.rect("main > footer")) else return
  measured = Bars { top: F32(top.height), bottom: F32(bottom.height) }
  if @heights != measured { @heights = measured }
}

pub view TopBar(news: Report) {
  <header>
    <h1>"Unravel " <i>"and"</i> " Reknit"</h1>
    <div class="notice" class.warning={news.stage is :short | :waiting(_) | :stalled(_)}>
      <p role="status">{news.message()}</p>
      if news.countdown is some(countdown) { <small class="countdown">{countdown}</small> }
      if news.stage == :short {
        <button
          class="small primary match"
          data-tip="Keep the picture, and give it the colors that suit the old sweater best"
          disabled={not news.can_match_yarn}
          on.click={send(:match_yarn)}
        >
          "Match my yarn"
        </button>
        <button
          class="small primary"
          data-tip="Carry on in a spare color where one runs out"
          on.click={send(:make_do)}
        >
          "Make do"
        </button>
      }
    </div>
    <Transport news={news}/>
  </header>
}

// The pointer rests on the label, but it's the switch that gets the focus.
const hands_free_tip = "Start, mend each stall and fetch the next sweater for me"

view Transport(news: Report) {
  <div class="transport">
    <label class="hands-free" data-tip={hands_free_tip}>
      <input
        type="checkbox"
        role="switch"
        data-tip={hands_free_tip}
        checked={news.is_hands_free}
        on.change={send(:set_hands_free(checked))}
      />
      "Hands-free"
    </label>
    match news.stage {
      :finished => <button class="primary play" on.click={send(:next_sweater)}>
        "Next sweater"
      </button>
      :short | :ready => <button
        class="primary play"
        disabled={news.stage != :ready}
        on.click={send(:play_or_pause)}
      >
        <Icon name={icons.play}/>"Unravel"
      </button>
      :paused => <button class="primary play" on.click={send(:play_or_pause)}>
        <Icon name={icons.play}/>"Go on"
      </button>
      :running | :waiting(_) | :stalled(_) => <button class="play" on.click={send(:play_or_pause)}>
        <Icon name={icons.pause}/>"Pause"
      </button>
    }
    <div class="segmented" role="group" aria-label="Speed">
      for pace in Pace.all {
        <button aria-pressed={news.pace == pace} on.click={send(:set_pace(pace))}>
          {pace.label}
        </button>
      }
    </div>
    <HelpButton/>
  </div>
}

pub view BottomBar(news: Report) {
  <footer>
    <Pickers news={news}/>
    <dl class="whereabouts">
      <div><dt>"In the old"</dt><dd>{news.whereabouts.sweater.with_commas()}</dd></div>
      <div><dt>"On threads"</dt><dd>{news.whereabouts.threads.with_commas()}</dd></div>
      <div><dt>"On spools"</dt><dd>{news.whereabouts.spools.with_commas()}</dd></div>
      <div><dt>"Knitted"</dt><dd>{news.whereabouts.knitted.with_commas()}</dd></div>
    </dl>
    <Tools chosen={news.tool}/>
    <Paints news={news}/>
  </footer>
}

view Tools(chosen: Tool) {
  <div class="segmented" role="group" aria-label="Tool">
    for tool in Tool.all {
      <button
        data-tip={tool.hint}
        aria-pressed={chosen == tool}
        on.click={send(:choose_tool(tool))}
      >
        match tool {
          :thread => <Icon name={icons.spline}/>
          :spool => <Icon name={icons.disc_3}/>
          :snip => <Icon name={icons.scissors}/>
        }
        {tool.label}
      </button>
    }
  </div>
}

view Paints(news: Report) {
  <div class="paints">
    <button
      class="ghost icon"
      aria-label="Undo"
      data-tip="Undo the last change to the chart"
      disabled={not news.can_undo}
      on.click={send(:undo)}
    >
      <Icon name={icons.undo_2}/>
    </button>
    <Brushes news={news}/>
    <div class="yarns" role="group" aria-label="Yarn">
      for account in news.accounts key account.color {
        <Skein
          account={account}
          spare={news.spare.get(account.color)}
          is_chosen={news.brush.color == account.color}
        />
      }
    </div>
  </div>
}

view Brushes(news: Report) {
  <div class="brushes">
    <div class="segmented" role="group" aria-label="Brush">
      for width in Width.all {
        <button
          aria-label={width.label}
          data-tip={width.label}
          aria-pressed={news.recoloring is none and news.brush.width == width}
          on.click={send(:choose_width(width))}
        >
          <span class="dab dab-{width.name}"></span>
        </button>
      }
      for choice in Recoloring.all {
        <button
          aria-label={choice.label}
          data-tip={choice.hint}
          aria-pressed={news.recoloring == choice}
          on.click={send(:choose_recoloring(choice))}
        >
          match choice {
            :fill => <Icon name={icons.paint_bucket}/>
            :swap => <Icon name={icons.arrow_left_right}/>
          }
        </button>
      }
    </div>
    <MirrorSwitch is_on={news.brush.is_mirrored}/>
  </div>
}

const mirror_tip = "Paint and fill both sides of the sweater at once"

view MirrorSwitch(is_on: Bool) {
  <label class="mirror" data-tip={mirror_tip}>
    <input
      type="checkbox"
      role="switch"
      data-tip={mirror_tip}
      checked={is_on}
      on.change={send(:set_mirror(checked))}
    />
    "Mirror"
  </label>
}

view Pickers(news: Report) {
  <div class="pickers">
    <select aria-label="Old sweater" value={news.sweater} on.change={send(:choose_sweater(value))}>
      for sweater in Sweater.all { <option value={sweater.name}>{sweater.label}</option> }
    </select>
    <Icon name={icons.arrow_right}/>
    <select aria-label="New design" value={news.design} on.change={send(:choose_design(value))}>
      for design in Design.all { <option value={design.name}>{design.label}</option> }
    </select>
    <button
      class="ghost icon"
      aria-label="Start over"
      data-tip="Start over"
      on.click={send(:start_over)}
    >
      <Icon name={icons.rotate_ccw}/>
    </button>
  </div>
}

view Skein(account: Account, spare: Int, is_chosen: Bool) {
  (r, g, b) = (account.color.hex >> 16, (account.color.hex >> 8) % 256, account.color.hex % 256)

  <button
    class="plain skein"
    class.short={account.shortage() > 0}
    aria-label="Paint in {account.color.name}"
    aria-pressed={is_chosen}
    data-tip="Paint in {account.color.name}. The old sweater has {account.supply.with_commas()}."
    on.click={send(:choose_color(account.color))}
  >
    <span class="ball" style.background-color="rgb({r} {g} {b})"></span>
    <small>
      if account.shortage() > 0 {
        "{account.shortage().with_commas()} short"
      } else {
        "{spare.with_commas()} spare"
      }
    </small>
  </button>
}

pub view MendButton(callout: Callout) {
  <button
    class="small mend"
    style.left="clamp(70px, {callout.at.x}px, 100% - 70px)"
    style.top="clamp(var(--highest), {callout.at.y}px, var(--lowest))"
    on.click={send(:mend)}
  >
    {callout.label}
  </button>
}
