// The people who are picked on Team, and the menu that puts them in a group.
import calls { Seen }
import extra/data_table
import widgets/menus
import widgets/toasts
import ../../share/groups { standard }
import ../../src/assigning { Version }
import ../../src/subjects { Group, Year }
import ../../src/team { Colleague }
import ./words

pub helper picks(table: data_table.table<Colleague>, year: Year) {
  pub live people = table.rows_when_selected()
  live shown_year = year

  // By id, everyone's revision when a move was last refused as outdated. The next try goes by that,
  // so that the officer needn't pick them all again.
  var told = Map<Text, Int>()

  // Each year has its own groups, and people are picked for just one.
  task pick_afresh {
    restart on @shown_year

    table.clear_selection()
    @told.clear()
  }

  pub fn put_in_group(group: Int?) {
    seen = @people.map(it => Version {
      ..it.version,
      revision: max(it.version.revision, @told.get(it.id) else 0),
    })

    // allow(unchecked-edit): no refresh changes these, which are as they were picked.
    await Server.assigning.put_in_group(Seen.of(seen), group) catch error {
      if error.code == "changed_elsewhere" { await catch_up(seen[0].year) }
      fail error
    }

    table.clear_selection()
    toasts.show("Moved {words.people(seen.size)}.", kind: :success)
  }

  // The officer may have gone to another year by the time that this has its answer.
  fn catch_up(refused_year: Year) {
    latest = await Server.team.of_year(refused_year)
    if latest.year == @shown_year {
      @told = Map.of(latest.people, it => (it.id, it.version.revision))
    }
  }
}

pub view GroupMenu(picked: picks, groups: List<Group>) {
  <menus.Menu class="primary">
    view label() { "Put {words.people(picked.people.size)} in a group" }
    <menus.MenuItem on.click={await picked.put_in_group(none)}>{standard}</menus.MenuItem>
    for group in groups {
      <menus.MenuItem on.click={await picked.put_in_group(group.id)}>{group.name}</menus.MenuItem>
    }
  </menus.Menu>
}
