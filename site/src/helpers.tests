import test_tabs { BrowserTab, css }

pub fn path_of(tab: BrowserTab, selector: Str) -> Text {
  tab.attribute(css(selector), "d") else panic("there's no such path")
}

pub fn closed_loops(path: Str) -> Int { path.bytes.count(letter => letter == 'Z') }
