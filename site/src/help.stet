// How to use the page, and the sums that it does.
import icons
import widgets/dialog { Dialog }
import widgets/shortcuts
import ./controls { IconButton }
import ./keys

pub view HelpDialog(on.close) {
  <Dialog class="help" aria-label="How it works" on.close={on.close()}>
    <header>
      <h2>"How it works"</h2>
      <IconButton icon={icons.x} label="Close" on.click={on.close()}/>
    </header>
    <p>
      "Arrows run from food to eater, and show that food's share of the diet. Dashed ones are catches, in tons a year. "
      "To draw one, drag a box's green knob to another box, or back onto its own. Drag a box sideways to tidy up."
    </p>
    <p>
      "“Round to whole percents”, under an animal's diet, takes each share up or down, as near as a total of 100% allows, and clears the pins. "
      "A food that ends at 0% leaves the diet, but the animal's last way back to plant life is kept at 1%."
    </p>
    <h3>"Trophic level"</h3>
    <p class="formula">"level = 1 + the sum of (diet share × that food's level)"</p>
    <p>
      "Plant life is level 1. An animal that eats its own kind is on both sides of this, so all the levels are solved together. "
      "Fleets float above the scale."
    </p>
    <h3>"Overdrawn"</h3>
    <p class="formula">"eaten + caught > living weight × growth rate"</p>
    <p>
      "Each eater takes its living weight × appetite × diet share. Textbooks call living weight B, growth rate P/B, appetite Q/B, "
      "and the part of production that's used the ecotrophic efficiency."
    </p>
    <h3>"Detritus"</h3>
    <p class="formula">"supply = left-over production + droppings"</p>
    <p>
      "Detritus is dead matter, and a bay may have one box of it. It counts as plant life, at level 1, and fleets can't catch it. "
      "Each living group gives it whatever production isn't eaten or caught, which is nothing if that group is overdrawn. "
      "Each animal also gives it the “Undigested” part of all that it eats, inside the bay or out. "
      "This supply has no arrows. It stands as production, so detritus is overdrawn if more than that is eaten."
    </p>
    <h3>"Outside the bay"</h3>
    <p class="formula">"level of outside food = the average level of the rest of the diet"</p>
    <p>
      "An animal that feeds partly elsewhere can add “Outside the bay” as a food. That share counts toward its 100%, but no group is charged for it. "
      "The rest of the diet still has to lead back to plant life."
    </p>
    <h3>"Plankton behind a ton"</h3>
    <p class="formula">"food for a ton of growth = appetite ÷ growth rate"</p>
    <p>
      "That food is split by the diet, and followed down every path and round every loop until it reaches plant life. "
      "It counts the phytoplankton that's eaten on the way, and not what sinks uneaten. Seaweed is counted apart. "
      "Tracing also stops at detritus and at food from outside, and each of those is counted apart too."
    </p>
    <h3>"Keys"</h3>
    <shortcuts.Sheet commands={keys.commands}/>
    <p>"Tab goes from box to box, and Shift with ← or → slides the one that you're on."</p>
  </Dialog>
}
