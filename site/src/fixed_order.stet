// A show's songs and breaks in order, as the players see them.
import ../../src/set_lists { SetList }
import ./entry_row { EntryRow, SetHeading }
import ./sets { Sets }

pub view FixedOrder(list: SetList) {
  live sets = Sets(list.entries)

  <div>
    <SetHeading sets={@sets} which={:first}/>
    <ol class="running-order">
      for entry in list.entries {
        <li><EntryRow entry={entry} sets={@sets}/></li>
      }
    </ol>
  </div>
}
