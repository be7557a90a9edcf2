import ./views/book { Book }

view Page() {
  <div class="desk light"><aside></aside><Book/></div>
}
