// The bay that's on the page, and the figures that follow from it.
import ./budget { Budget }
import ./examples { Example }
import ./layout { Layout }

pub var bay = Example.herring_bay.load()

pub live levels = @bay.web.levels()
pub live budgets = List.filled_by(@bay.groups.size, group => Budget.of(@bay, group))
pub live chart = Layout.of(@bay)
