// The analyst's side of a request: asking the desk, and putting the papers in her folder.
import file_trees { TreeWriter }
import streams { Buffer }
import ./bundle
import ./counter { Request }
import ./names { Name }

// Returns the text of an answer that has no papers.
pub fn ask(desk: Path, analyst: Name, request: Request) -> Text {
  counter.answer(desk, analyst, request).text
}

// The folder is begun before the request is made, so a name that's taken costs her no exposure.
pub fn collect(desk: Path, analyst: Name, request: Request, into: Path) -> Text {
  var text = ""
  bundle.create_folder(
    into,
    (edit tree) => text = collect_at_desk(desk, analyst, request, edit tree),
  )
  text
}

fn collect_at_desk(desk: Path, analyst: Name, request: Request, edit tree: TreeWriter) -> Text {
  answer = counter.answer(desk, analyst, request)
  papers = answer.papers else panic("a claim or a fetch is answered with papers")
  var input = Buffer.new(), at: Size = 0
  bundle.unpack(edit tree, edit input, () => papers.file.next_at(edit at))
  answer.text
}
