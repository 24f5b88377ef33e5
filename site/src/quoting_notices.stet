// Stet's own messages can quote what someone typed, as when two people edit the same title. This
// draws those whose quote needs isolating, and leaves the rest to Stet.
import notices { Notice, Notices }
import ../../share/direction { isolated }

// Each form that edits a saved name needs one, and FormDialog has its own. The layout has the one
// for `status`.
pub view QuotingNotices(status: Bool = false) {
  <Notices status={status} class={if status { "alert floating-notices" } else { "form-error" }}>
    view show(notice) {
      quote = quote_in(notice) else return
      shown = quote.lines().map(line => isolated(line)).join("\n")
      if shown == quote { return }
      <span>{notice.text.replace("“{quote}”", "“{shown}”")}</span>
      " "
      <notices.Buttons notice={notice}/>
    }
  </Notices>
}

// A notice about a draft's field has the new value only in its text.
fn quote_in(notice: Notice) -> Text? {
  if notice.kind is not :changed_elsewhere { return notice.quote }
  pieces = (try notice.text.cut_text("“").1).split_text("”").list()
  pieces[..pieces.size - 1].join("”")
}
