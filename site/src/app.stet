import ./reading
import ./story/names { surname }
import ./views/photo_page { PhotoPage }
import ./views/years { Years }

view Page() {
  <div class="desk light">
    <header class="masthead">
      <h1>"The Family Face"</h1>
      <p>
        "The {surname(reading.tale.seed)} album. Bones are inherited, but expressions are caught at home."
      </p>
    </header>
    <Years/>
    <main class="book">
      <section class="leaf photos" aria-label="Photographs" key={reading.number}>
        <PhotoPage number={reading.number}/>
      </section>
      <section class="leaf notes" aria-label="Notes"></section>
    </main>
  </div>
}
