import ./end_numbers
import ./repeats

// Which number of a name is judged.
pub type Side = leading | end

// What becomes of the file at `path` when its folders get these numbers. The names `beside` it have
// commas between them.
pub fn after(side: Side, path: Str, numbers: Str, beside: Str = "") -> Text {
  (folders, some(name)) = path.cut_last('/') else panic("the path has a folder")
  numbered = folders.split('/').filter_map(folder => names.split(folder, "-"))
  parents = Parents {
    old_positions: numbered.map(folder => folder.prefix),
    new_positions: numbers.words().map(digits => Prefix.parse(digits) else panic("it's a number")),
    old_titles: numbered.map(folder => folder.title),
    is_direct: numbered.size == folders.split('/').count(),
  }

  files = "{name},{beside}".split(',').map(each => "{each}")
  verdict = match side {
    :leading => repeats.judge(name, none, parents, repeats.neighbors_of(files, parents), "-")
    :end => end_numbers.judge(name, none, parents, end_numbers.neighbors_of(files), is_wanted: true)
      else Verdict {}
  }

  verdict.new_name else if verdict.is_doubtful { "doubtful" } else { "unchanged" }
}
