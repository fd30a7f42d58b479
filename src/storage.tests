// The claims on which files are reached and removed take this spelling on trust.
test "a page's path is its stem and number, so no two pages share one" (number: Size) {
  stem: system.Setting = each("./talk", "./talk-1", "../pages/talk.v2", "/pages/talk", "pages/")
  expect page_path(stem, number).display() == "{stem}-{number}.svg"
  expect page_name(stem, number) == page_path(stem, number).display()
}
