// The ways to bring in a table: paste its cells, drop its file or choose one.
import icons { Icon }
import uploads
import ../stories/work { Sheet }
import ../tables/files
import ../tables/reader { Unreadable }
import ../workbooks/workbook
import ../workbooks/zip

pub fn read_file(file: File) -> Sheet fails Unreadable {
  if Files.size(file) > reader.max_bytes { fail Unreadable.too_large }
  bytes = await Files.read_bytes(file) else fail Unreadable.not_text
  text = if zip.is_zip(bytes) { await workbook.to_csv(bytes) } else { files.text_of(bytes) }
  Sheet { name: Files.name(file), text }
}

pub view SheetField(label: Str, edit sheet: Sheet, edit problem: Text) {
  action open(chosen: List<File>) {
    restart if running

    file = chosen.first() else return
    @sheet = await read_file(file) catch unreadable {
      @problem = unreadable.message()
      return
    }

    @problem = ""
  }

  <uploads.DropZone class="field" on.files={open(value)}>
    <div class="field-heading">
      <label for="sheet">{label}</label>
      <span class="muted">{@sheet.name}</span>
      <uploads.FileButton class="small" multiple={false} on.files={open(value)}>
        <Icon name={icons.upload}/>"Choose a file"
      </uploads.FileButton>
    </div>
    // Excel copies a picture of the cells along with their text, which mustn't be taken for a file.
    <textarea
      id="sheet"
      class="cells"
      wrap="off"
      spellcheck="false"
      placeholder="Copy the cells from your spreadsheet and paste them here, or drop a CSV or Excel file.\n\nThe first row has the headings, and the first column names the rows."
      value={@sheet.text}
      on.input={(@sheet, @problem) = (Sheet { text: value }, "")}
      on.paste={event.stop_propagation()}
    ></textarea>
  </uploads.DropZone>
}
